# A prime between $n$ and $2n$

We follow Erdős, who found this argument at nineteen. The idea is to trap one binomial coefficient between two bounds, which cross if the primes ever leave too long a gap.

**Theorem.** For every integer $m \ge 1$ there is a prime $p$ with $m < p \le 2m$.

## Setting

Throughout, $n \ge 5$ is an integer and $N = \binom{2n}{n}$. We also take $n$ to be even, which simplifies the estimates.

Two classical facts are needed. By the binomial theorem, the coefficients $\binom{m}{k}$ add up to $2^m$. By Legendre’s formula, a prime $p$ divides $m!$ exactly $\sum_{k \ge 1} \lfloor m/p^k \rfloor$ times.

## Four lemmas

**Lemma 1.** We have $N \ge 4^n/(2n)$.

*Proof.* Taking the two outer coefficients together writes $4^n$ as a sum of $2n$ terms. The largest of these is $N$, which is therefore at least their average. ∎

**Lemma 2.** If a prime power $p^r$ divides $N$, then $p^r \le 2n$.

*Proof.* The exponent of $p$ in $N$ is
$$\sum_{k \ge 1} \left( \left\lfloor \frac{2n}{p^k} \right\rfloor - 2 \left\lfloor \frac{n}{p^k} \right\rfloor \right).$$
Each term is at most $1$, and vanishes once $p^k > 2n$. ∎

**Lemma 3.** No prime $p$ with $2n/3 < p \le n$ divides $N$.

*Proof.* Such a prime has $p^2 > 2n$, so only the first term of that sum survives. That term is $2 - 2 = 0$. ∎

**Lemma 4.** The product of the primes up to $x$ is at most $4^x$.

*Proof.* Suppose inductively that the bound holds below an odd prime $x = 2m + 1$. Every prime with $m + 1 < p \le x$ divides $M = \binom{2m+1}{m}$. Since $M$ is one term of $(1 + 1)^{2m+1}$, we have $M \le 4^m$. Splitting the product at $m + 1$ gives
$$\prod_{p \le x} p \le 4^{m+1} M \le 4^x.$$
The bound is clear for $x \le 2$, and the product only grows at primes, so the induction is complete. ∎

## Proof of the theorem

Suppose that $n \ge 4000$, and that there is no prime between $n$ and $2n$. By Lemma 3, every prime factor of $N$ is then at most $2n/3$. By Lemma 2, each prime up to $\sqrt{2n}$ contributes at most $2n$ to $N$, and a larger one divides it at most once. With Lemmas 1 and 4, this gives
$$\frac{4^n}{2n} \le N \le (2n)^{\sqrt{2n}} \, 4^{2n/3}.$$
A routine estimate shows that the left side exceeds the right for every $n \ge 4000$. This contradiction proves the theorem from $4000$ on.

Landau observed that each of the primes 2, 3, 5, 7, 13, 23, 43, 83, 163, 317, 631, 1259, 2503 and 4001 is less than twice the one before. One of them therefore serves for every smaller $m$. ∎

## Consequences

**Corollary 5.** The $k$th prime is at most $2^k$.

*Proof.* The first prime is $2$, and by the theorem each is at most twice the last. ∎

From here on, $m \ge 2$ and $q$ is the largest prime up to $m$.

**Proposition 6.** We have $2q > m$.

*Proof.* By Proposition 7, the number $2q$ cannot be among the factors $1, 2, \dots, m$. ∎

**Proposition 7.** The prime $q$ divides $m!$ exactly once.

*Proof.* By Proposition 6, the only multiple of $q$ up to $m$ is $q$ itself. ∎

**Corollary 8.** The factorial $m!$ is never a perfect square.

*Proof.* Assume for the moment that $m$ is composite. Then $q < m$, and its exponent in $m!$ is odd, which no square allows. ∎
