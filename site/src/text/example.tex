% A small paper for the tests of latex.stet.
\documentclass{amsart}
\usepackage{amsmath}
\newtheorem{thm}{Theorem}[section]
\newtheorem{lem}[thm]{Lemma}
\newtheorem*{rem}{Remark}
\newcommand{\Z}{\mathbb{Z}}
\newcommand{\abs}[1]{\left| #1 \right|}
\DeclareMathOperator{\ord}{ord}
\title{Primes of the form $4k+3$}
\begin{document}
\maketitle
\section{The result}
Following Erd\H{o}s \cite[p.~13]{HW}, we prove Theorem~\ref{main} from Lemma~\ref{closure}, 100\% by hand. % Or do we?

\begin{lem}[Closure]
  \label{closure}
  If $a, b \in \Z$ then $\abs{ab} \ge \ord(a)$.
\end{lem}
\begin{proof}
  We have
  \begin{equation}\label{same}
    a = b.
  \end{equation}
  So \eqref{same} is ``clear'', \unheard{of}.
\end{proof}
\begin{thm}\label{main} There are \emph{infinitely} many. \end{thm}
\section{More}
\begin{rem} That is all. \end{rem}
\end{document}
Notes to self.
