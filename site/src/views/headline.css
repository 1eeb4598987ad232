.headline { display: flex; flex-wrap: wrap; align-items: center; justify-content: space-between; column-gap: 8px; margin: 0 }
strong { font-size: var(--headline-size, 16px); font-weight: 700; letter-spacing: -0.01em }
