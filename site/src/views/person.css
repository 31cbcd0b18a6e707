[class*=color-] { flex: none; color: white }
.color-1 { background: #c2462d }
.color-2 { background: #2f62b5 }
.color-3 { background: #8245a8 }
.color-4 { background: #13777c }
.color-5 { background: #96660a }
.color-6 { background: #b33772 }
.tiny { width: 1.35rem; height: 1.35rem; font-size: 0.65rem }
