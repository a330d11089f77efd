/* The room leaves space for one line of the question and two of the hint, even in a wide font. */
@media (max-width: 600px) {
  #suspect { display: grid; align-content: center; min-height: 2.625rem; line-height: 1.15; }
  #suspect .question { font-size: min(1.2rem, (100vw - 9.25rem) / 14.5); line-height: inherit; }
}
