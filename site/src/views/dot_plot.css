dl { container-type: inline-size; margin: 0; }

/* The figure is centered over its mark, but stops at either end of the plot. */
.figure { width: max-content; margin: 0; translate: clamp(0px, var(--mark) - 50%, 100cqw - 100%); color: var(--stray); font-size: 0.88rem; font-weight: 600; line-height: 1; }
