.surtitle {
  max-width: 52rem;
  margin: 0;
  padding: 0.5rem 1.2rem;
  border: 1px solid var(--brass);
  border-radius: 6px;
  background: #0e060c;
  box-shadow: 0 4px 14px #0009;
  color: #ffe7b3;
  font: 1.15rem / 1.25 var(--font-heading);
  text-align: center;
  text-wrap: balance;
}

/* Three lines have to fit in the row that stage.css keeps above the tower. */
@media (max-width: 700px), (max-height: 520px) {
  .surtitle { padding: 0.35rem 0.5rem; font-size: 0.98rem; line-height: 1.15; }
}
