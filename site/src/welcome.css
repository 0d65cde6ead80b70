.welcome {
  --bar-height: 1.5rem;
  display: grid;
  grid-template-columns: repeat(auto-fit, minmax(min(20rem, 100%), 1fr));
  align-content: center;
  align-items: center;
  gap: 2rem 4rem;
  max-width: 58rem;
  min-height: 92dvh;
  margin-inline: auto;
  padding: 1.5rem;
}
h1 { font-size: clamp(1.8rem, 4vw, 2.8rem); line-height: 1.1 }
p { font-size: 1.1rem }
