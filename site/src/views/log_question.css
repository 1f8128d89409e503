.keeping { width: 40rem }
.stack { display: grid; grid-template-columns: minmax(0, 1fr) }
.revivals, .unadvised { max-height: 20dvh; overflow: auto; overflow-wrap: anywhere }
footer { justify-content: end }
