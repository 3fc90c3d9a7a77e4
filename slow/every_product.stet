// Tries the short roundings on every product of two halves and every sum. Run it after any edit to
// pairs.stet or arithmetic.stet, with `stet build slow/every_product.stet -o tmp/every_product`.
import ./products { compare_products }

fn main() { compare_products(1) }
