section.panel { flex-flow: row wrap; align-items: center; padding-block: 0.7rem; }
label { font: inherit; }
.input { width: 6rem; }
input { text-align: end; }
p { flex: 1 1 16rem; font-size: 0.8rem; }
