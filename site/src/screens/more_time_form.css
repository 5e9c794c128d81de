h2 { overflow-wrap: anywhere }
p { margin: 0 }
input { width: 100%; min-width: 0 }
footer { justify-content: end }
