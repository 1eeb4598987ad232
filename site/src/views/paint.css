.fill { display: flex; overflow: hidden }
.fill > span { flex-basis: 0 }

.texture-productive { background: var(--paint) }
.texture-overhead { background: color-mix(in oklab, var(--paint) 34%, var(--card)) }

.texture-waiting {
  background: linear-gradient(to bottom right, var(--paint) 14%, transparent 17% 47%, var(--paint) 50% 64%, transparent 67% 97%, var(--paint)) 0 0 / var(--tile, 7px) 7px var(--card);
}

.texture-unused {
  background: radial-gradient(circle, var(--paint) 1px, transparent 1.6px) 0 0 / var(--tile, 5px) 5px var(--card);
}

.swatch {
  display: inline-block;
  flex: none;
  width: 15px;
  height: 15px;
  border-radius: 3px;
  box-shadow: inset 0 0 0 1px color-mix(in oklab, var(--paint) 45%, transparent);
}

.tag {
  display: inline-grid;
  flex: none;
  place-items: center;
  width: 26px;
  height: 22px;
  border-radius: 6px;
  background: var(--paint);
  color: var(--on-paint);
  font-size: 11px;
  font-weight: 700;
}
