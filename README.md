# thiele

Recovers an exact ratio of polynomials from a calculation that can only be sampled modulo primes.
