label, .input { min-width: 0 }
[data-unit]::after { content: attr(data-unit); white-space: nowrap }
input { width: 100%; min-width: 0 }
