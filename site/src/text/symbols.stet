// The TeX commands that stand for one symbol. Each list has a name and then its symbol, in turn.

pub const letters = pairs("""
  alpha α  beta β  gamma γ  delta δ  epsilon ϵ  varepsilon ε  zeta ζ  eta η  theta θ  vartheta ϑ
  iota ι  kappa κ  lambda λ  mu μ  nu ν  xi ξ  pi π  varpi ϖ  rho ρ  varrho ϱ  sigma σ  tau τ
  upsilon υ  phi ϕ  varphi φ  chi χ  psi ψ  omega ω  Gamma Γ  Delta Δ  Theta Θ  Lambda Λ  Xi Ξ
  Pi Π  Sigma Σ  Phi Φ  Psi Ψ  Omega Ω  ell ℓ  wp ℘  infty ∞  emptyset ∅  varnothing ∅  partial ∂
  Re ℜ  Im ℑ  dots …  ldots …  cdots ⋯  square □  # #  % %  & &  _ _
  """)

pub const operators = pairs("""
  le ≤  leq ≤  leqslant ⩽  ge ≥  geq ≥  geqslant ⩾  ne ≠  neq ≠  ll ≪  gg ≫  equiv ≡  sim ∼
  simeq ≃  approx ≈  asymp ≍  cong ≅  mid ∣  nmid ∤  parallel ∥  in ∈  notin ∉  subset ⊂
  subseteq ⊆  supset ⊃  supseteq ⊇  cup ∪  cap ∩  setminus \u{2216}  times ×  cdot ⋅  pm ±  mp ∓  div ÷
  ast ∗  star ⋆  circ ∘  oplus ⊕  otimes ⊗  to →  rightarrow →  longrightarrow ⟶  mapsto ↦
  hookrightarrow ↪  Rightarrow ⇒  implies ⟹  iff ⟺  Leftrightarrow ⇔  forall ∀  exists ∃  neg ¬
  land ∧  wedge ∧  lor ∨  vee ∨  colon :  prime ′  bmod mod  mod mod  int ∫  oint ∮
  """)

// These take their limits above and below them in a displayed formula.
pub const big_operators = pairs("""
  sum ∑  prod ∏  bigcup ⋃  bigcap ⋂  bigoplus ⨁  lim lim  limsup limsup  liminf liminf  max max
  min min  sup sup  inf inf
  """)

pub const brackets = pairs("""
  lfloor ⌊  rfloor ⌋  lceil ⌈  rceil ⌉  langle ⟨  rangle ⟩  \{ \{  } }
  vert |  lvert |  rvert |  | ‖  Vert ‖  lVert ‖  rVert ‖
  """)

pub const accents = pairs("bar ¯  overline ¯  hat ^  widehat ^  tilde ~  widetilde ~  vec →")

pub const functions: List<Text> = [
  "log", "ln", "exp", "sin", "cos", "tan", "gcd", "det", "deg", "dim", "ker", "arg",
]

// These only change a size or a style, and are passed over.
pub const ignored: List<Text> = [
  "big", "Big", "bigg", "Bigg", "bigl", "bigr", "Bigl", "Bigr", "biggl", "biggr", "Biggl", "Biggr",
  "bigm", "Bigm", "biggm", "Biggm", "displaystyle", "textstyle", "limits", "nolimits", "nonumber",
  "notag", "qedhere", "!",
]

// The capitals of each alphabet in order, and then any small letters.
pub const alphabets = pairs("""
  mathbb 𝔸𝔹ℂ𝔻𝔼𝔽𝔾ℍ𝕀𝕁𝕂𝕃𝕄ℕ𝕆ℙℚℝ𝕊𝕋𝕌𝕍𝕎𝕏𝕐ℤ
  mathcal 𝒜ℬ𝒞𝒟ℰℱ𝒢ℋℐ𝒥𝒦ℒℳ𝒩𝒪𝒫𝒬ℛ𝒮𝒯𝒰𝒱𝒲𝒳𝒴𝒵
  mathfrak 𝔄𝔅ℭ𝔇𝔈𝔉𝔊ℌℑ𝔍𝔎𝔏𝔐𝔑𝔒𝔓𝔔ℜ𝔖𝔗𝔘𝔙𝔚𝔛𝔜ℨ𝔞𝔟𝔠𝔡𝔢𝔣𝔤𝔥𝔦𝔧𝔨𝔩𝔪𝔫𝔬𝔭𝔮𝔯𝔰𝔱𝔲𝔳𝔴𝔵𝔶𝔷
  """)

pub fn pairs(list: Str) -> Map<Text, Text> {
  words = list.words().list()
  Map.of(words.chunks(2).list(), pair => (Text(pair[0]), Text(pair[1])))
}
