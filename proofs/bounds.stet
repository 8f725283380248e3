// Bounds on a number's size, for showing that arithmetic doesn't overflow. Only proofs use this.

pub spec fn is_within(n: Int, limit: Int) -> Bool { -limit <= n <= limit }

pub proof fn product_within(a: Int, a_limit: Int, b: Int, b_limit: Int) {
  require is_within(a, a_limit), is_within(b, b_limit)
  claim is_within(a * b, a_limit * b_limit)
}
