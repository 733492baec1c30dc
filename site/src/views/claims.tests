import test_tabs { css, open_tab }
import ../helpers { select }

with test_tabs

test "every claim is listed with where it stands" {
  tab = open_tab("/")
  tab.click("Claims")
  expect tab.texts(css(".claim .tag")).join(" ") == "2a 5a 7a 9a 11a 15a 18a 20a 22a"
  expect tab.texts(css(".claim .standing")) == [
    "Rests on a doubt", "Settled", "Settled", "Waiting on checks", "Rests on a doubt",
    "Rests on a doubt", "Circular", "Circular", "Rests on a doubt, supposing 23a",
  ]
}

test "the theorem's export has each lemma after its proof, and none of the consequences" {
  tab = open_tab("/")
  select(tab, "2a")
  tab.click("Export")
  expect tab.texts(css(".export .tag")).join(" ")
    == "3a 4b 4c 14a 6a 6b 5a 8a 8b 7a 10a 10b 9a 12a 12b 12c 12d 12e 11a 13a 13b 13c 13d 13e 13f 14b 2a"
}

test "an export says which of its passages go round in a loop" {
  tab = open_tab("/")
  select(tab, "22a")
  tab.click("Export")
  expect tab.texts(css(".export .tag")).join(" ") == "17a 19a 18a 21a 20a 23a 23b 22a"
  expect tab.count(css(".fit"), showing: "Part of a loop.") == 4
}

const lemma_4_export = [
  "# Lemma 4 and what it rests on",
  "It takes 7 of the 38 marked passages in “A prime between n and 2n”. Where it stands: rests on a doubt.",
  "## Given",
  `**4b · Cited result: Binomial theorem.** By the binomial theorem, the coefficients $\binom{m}{k}$ add up to $2^m$.`,
  "*Settled.*",
  "## Proof of Lemma 4 (11a)",
  `To prove: The product of the primes up to $x$ is at most $4^x$.`,
  `**12a · Temporary assumption: Induction hypothesis.** Suppose inductively that the bound holds below an odd prime $x = 2m + 1$.`,
  "*Settled.*",
  `**12b · Step.** Every prime with $m + 1 < p \le x$ divides $M = \binom{2m+1}{m}$.`,
  "*Settled.*",
  `**12c · Step.** Since $M$ is one term of $(1 + 1)^{2m+1}$, we have $M \le 4^m$.`,
  "*Uses Binomial theorem (4b). Objected to.*",
  `> Emmy objects: One term only gives $M \le 2 \cdot 4^m$. Where does the 2 go?`,
  `**12d · Step.** Splitting the product at $m + 1$ gives $$\prod_{p \le x} p \le 4^{m+1} M \le 4^x.$$`,
  "*Uses Induction hypothesis (12a), 12b and 12c. Rests on a doubt, supposing 12a.*",
  `**12e · Step.** The bound is clear for $x \le 2$, and the product only grows at primes, so the induction is complete.`,
  "*Uses 12d. Discharges Induction hypothesis (12a). Rests on a doubt.*",
  `**11a · Claim: Lemma 4.** The product of the primes up to $x$ is at most $4^x$.`,
  "*Uses 12e. Rests on a doubt.*\n",
]

test "the download and the copy are the same Markdown" {
  tab = open_tab("/")
  tab.click("Claims")
  tab.click("Export 11a")
  tab.click("Download Markdown")
  tab.click("Copy")
  expect tab.downloads().map(file => file.name) == ["Lemma 4 and what it rests on.md"]
  expect tab.downloads()[0].text() == lemma_4_export.join("\n\n")
  expect tab.copied() == lemma_4_export.join("\n\n")
}

test "an export has the open objections, and not the resolved one" {
  tab = open_tab("/")
  select(tab, "2a")
  tab.click("Export")
  tab.click("Download Markdown")
  expect tab.texts(css(".objection")).map(text => Text(text.cut(':').0))
    == ["Emmy objects", "Sophie objects"]
  expect tab.downloads()[0].text().lines().count(line => line.starts_with(">")) == 2
}
