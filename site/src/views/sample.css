.sample { display: flex; flex-direction: column; margin: 0; min-width: 0 }

.mat {
  position: relative;
  display: grid;
  flex: 1;
  place-items: center;
  min-height: 17rem;
  padding: 1.75rem 0 3rem;
  overflow: hidden;
  background: radial-gradient(circle at 45% 35%, #2c6359, #153a35 85%);
}

/* The tag is the same color by day and by night, so its inks are too. */
.tag {
  --place: #14548c;
  --date: #96380a;
  --serial: #62309a;
  --check: #14603c;
  --hole: #1d4a43;
  --hole-ring: 0 0 0 1.7cqw #b4552d, 0 0 0 2cqw #8a3c1c;
  position: relative;
  max-width: 26rem;
  rotate: -2.5deg;
  filter: drop-shadow(0 8px 10px #0006);
  transition: width 0.25s;
}

.stock {
  border-radius: 0.5rem;
  background: linear-gradient(160deg, #f8e9c0, #efd8a0);
  clip-path: polygon(9% 0, 100% 0, 100% 100%, 9% 100%, 0 76%, 0 24%);
}

.string {
  position: absolute;
  z-index: 1;
  right: 93%;
  bottom: 50%;
  width: 12rem;
  overflow: visible;
  fill: none;
  stroke: #f4efe3;
  stroke-width: 1.2;
  stroke-linecap: round;
}

.stamp {
  position: absolute;
  top: -0.6rem;
  right: -0.4rem;
  padding: 0.1em 0.5em;
  rotate: 9deg;
  border: 0.2em double;
  border-radius: 0.25em;
  background: #fff3ea;
  color: #b3261e;
  font-size: 1.3rem;
  font-weight: 800;
  letter-spacing: 0.12em;
  text-transform: uppercase;
}

.shuffle {
  position: absolute;
  right: 0.6rem;
  bottom: 0.6rem;
  border-color: #fff4;
  background: #0003;
  color: #fff;
}

.key { display: flex; gap: 0; margin: 0; background: var(--card) }
.key > .place { flex-shrink: 1 }
:where(.key) > div { flex: 1 0 auto; min-width: 0; padding: 0.5rem 0.75rem; border-top: 3px solid }
.key dt { color: inherit; font: 700 1.1rem var(--font-code) }
.key dd { margin: 0; overflow: hidden; color: var(--muted-foreground); font-size: 0.8rem; text-overflow: ellipsis; white-space: nowrap }
