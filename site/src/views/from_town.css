.supply { flex: 1 }
small { display: block }
b { white-space: nowrap }
