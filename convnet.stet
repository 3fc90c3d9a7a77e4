// Runs small convolutional networks in half precision, and checks them against single precision.
//
// Load a Network, make a Workspace for it once, and call `Workspace.run` for each image.

pub module

import half { F16 }
import ./audit
import ./audit_report
import ./checking
import ./conversion
import ./convolution
import ./dense
import ./format
import ./inference
import ./layers
import ./multiply
import ./network as networks
import ./plain { halves_of }
import ./pooling
import ./scaling as scalings
import ./shapes
import ./trained as training

pub type InputCount = dense.InputCount

pub type Padding = shapes.Padding

pub type Extent = shapes.Extent

// Describing a network.
pub type Shape = shapes.Shape
pub type Axis = shapes.Axis
pub type Window = shapes.Window
pub type Convolution = convolution.Convolution
pub type Pooling = pooling.Pooling
pub type Dense = dense.Dense
pub type Layer = layers.Layer
pub type Network = networks.Network

// Describing a trained network, which is in single precision.
pub type TrainedConvolution = training.TrainedConvolution
pub type TrainedDense = training.TrainedDense
pub type Normalization = training.Normalization
pub type TrainedLayer = training.TrainedLayer
pub type TrainedNetwork = training.TrainedNetwork
pub type Conversion = conversion.Conversion

// Running and checking a network.
pub type Workspace = inference.Workspace
pub type Interval = multiply.Interval
pub type Tolerance = checking.Tolerance
pub type Report = checking.Report
pub type LayerReport = checking.LayerReport
pub type Verdict = checking.Verdict
pub type Output = checking.Output
pub type Position = shapes.Position

// Taking an image as a camera's bytes.
pub type Scaling = scalings.Scaling
pub type ImageKind = inference.ImageKind

// Auditing a conversion.
pub type Audit = audit.Audit
pub type AuditReport = audit_report.AuditReport
pub type AuditedLayer = audit_report.AuditedLayer
pub type AuditVerdict = audit_report.AuditVerdict
pub type ImageOutput = audit_report.ImageOutput
pub type ChangedWinner = audit_report.ChangedWinner

// Failures.
pub type FormatError = format.FormatError
pub type Damage = format.Damage
pub type Misfit = networks.Misfit
pub type MisfitReason = layers.MisfitReason
pub type NoFinalDense = networks.NoFinalDense
pub type BufferError = inference.BufferError
pub type ConversionError = conversion.ConversionError
pub type Flaw = conversion.Flaw
pub type ScalingError = scalings.ScalingError
pub type ScalingFlaw = scalings.ScalingFlaw
pub type ByteImageError = scalings.ByteImageError

// Reads a network file. It only allocates in proportion to the file's size.
pub fn load(bytes: [u8]) -> Network fails FormatError | Misfit | NoFinalDense {
  claim same as format.load

  format.load(bytes)
}

// Returns the bytes of a file that `load` reads as the same network.
pub fn encode(network: Network) -> List<u8> {
  claim same as format.encode

  format.encode(network)
}

// Reads a trained network's file. It only allocates in proportion to the file's size.
pub fn load_trained(bytes: [u8]) -> TrainedNetwork fails FormatError | Misfit | NoFinalDense {
  claim same as format.load_trained

  format.load_trained(bytes)
}

// Returns the bytes of a file that `load_trained` reads as the same network.
pub fn encode_trained(trained: TrainedNetwork) -> List<u8> {
  claim same as format.encode_trained

  format.encode_trained(trained)
}

// Folds each normalization into the layer before it, and rounds every weight and bias to a half.
pub fn convert(trained: TrainedNetwork) -> Conversion fails ConversionError {
  claim same as conversion.convert

  conversion.convert(trained)
}

// The memory that `Workspace.new` would allocate. A small file can describe a huge image, so look
// at this first if you don't trust the network.
pub fn workspace_bytes(network: Network, kind: ImageKind = :halves) -> Int {
  claim same as inference.workspace_bytes

  inference.workspace_bytes(network, kind)
}

// Runs the network in half and in single precision, and compares every layer's outputs. Each path
// feeds on its own outputs, so a layer's difference includes the drift before it.
pub fn check(
  network: Network,
  image: [F16],
  tolerance: Tolerance,
  interval: Interval = inference.default_interval,
) -> Report fails BufferError {
  claim succeeds == (image.size == network.input_shape().size())
  claim if succeeds {
    identical(result, checking.check(network, image, tolerance, interval))
  }

  checking.check(network, image, tolerance, interval)
}

// Checks an image that's given as a camera's bytes. Both paths start from its values as halves.
pub fn check_bytes(
  network: Network,
  bytes: [u8],
  scaling: Scaling,
  tolerance: Tolerance,
  interval: Interval = inference.default_interval,
) -> Report fails ByteImageError {
  claim succeeds == scaling.suits(bytes, network.input_shape())
  claim if succeeds {
    values = halves_of(scaling.plain_values(bytes, network.input_shape()))
    identical(result, checking.check(network, values, tolerance, interval))
  }

  checking.check_bytes(network, bytes, scaling, tolerance, interval)
}
