.inspector {
  position: fixed;
  z-index: 3;
  inset: auto 8px 8px;
  display: flex;
  flex-wrap: wrap;
  gap: 4px 14px;
  width: fit-content;
  margin-inline: auto;
  padding: 6px 14px;
  border-radius: 10px;
  background: light-dark(#191d2b, #333950);
  box-shadow: 0 6px 20px #0004;
  color: #fff;
  font-size: 13px;
  line-height: 1.3;
  overflow-wrap: anywhere;
  pointer-events: none;
}

p { display: grid; margin: 0 }
p span { color: #cfd4e6 }
.share { display: flex; align-items: center; gap: 8px }

@media print {
  .inspector { display: none }
}
