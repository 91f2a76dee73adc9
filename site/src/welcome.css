.welcome { min-height: 100dvh; align-content: center }
hgroup { margin-bottom: 1rem }
h1 { font-size: clamp(2rem, 5vw, 3.25rem) }
.beside-map :global(.sign-in) { max-width: none }
