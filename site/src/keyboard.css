.keyboard { display: grid; grid-template-columns: repeat(8, minmax(0, 1fr)); gap: 4px; }

.key {
  display: flex;
  flex-direction: column;
  align-items: stretch;
  justify-content: space-between;
  gap: 0;
  height: 5.25rem;
  padding: 0;
  overflow: hidden;
  border-radius: 2px 2px 10px 10px;
  background: linear-gradient(#cdbf9f, var(--ivory) 22%);
  box-shadow: 0 4px 0 color-mix(in srgb, var(--note) 45%, black);
  color: var(--night);
  touch-action: manipulation;
  transition: translate 0.1s, box-shadow 0.1s, opacity 0.2s;
}

.key[aria-disabled="true"] { opacity: 0.45; }
.key.hinted { translate: 0 -6px; box-shadow: 0 0 0 3px white, 0 0 26px var(--note); }
.key:active, .key.held { opacity: 1; translate: 0 4px; box-shadow: 0 0 22px var(--note); }

.name { padding: 0.2rem 0; background: var(--note); font-size: 1.35rem; font-weight: 800; text-align: center; }
.name small { color: inherit; font-size: 0.7em; }

.dots { display: flex; flex-wrap: wrap; justify-content: center; gap: 3px; padding: 0.8rem 4px 0; }
.dots i { width: 9px; height: 9px; border-radius: 50%; background: color-mix(in srgb, var(--note) 65%, black); }

/* The conductor's dot is a bow tie, like the one on his glass. */
.dots .conductors {
  width: 18px;
  border-radius: 0;
  background: var(--night);
  clip-path: polygon(0 0, 50% 35%, 100% 0, 100% 100%, 50% 65%, 0 100%);
}
