.stack { --gap: 10px }
label span { display: flex; justify-content: space-between; gap: 8px }
