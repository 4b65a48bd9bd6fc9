.surtitle {
  max-width: 52rem;
  padding: 0.5rem 1.2rem;
  border: 1px solid var(--brass);
  border-radius: 6px;
  background: #0e060c;
  box-shadow: 0 4px 14px #0009;
  color: #ffe7b3;
  font: 1.15rem / 1.25 var(--font-heading);
  text-align: center;
  text-wrap: balance;
}

p { margin: 0; text-wrap: inherit; }

/* The news and a tap have to share the row that's kept for them, so that the tower never moves. */
.both { padding-block: 0.3rem; font-size: 1.05rem; }
.both .tap { color: white; }
