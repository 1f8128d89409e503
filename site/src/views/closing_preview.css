.preview { width: 40rem }
.stack { display: grid; grid-template-columns: minmax(0, 1fr) }
.preview .stats { display: grid; grid-template-columns: repeat(3, 1fr); gap: 1rem }
