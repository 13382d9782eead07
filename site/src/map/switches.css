.switch { --face: var(--paper); --mark: var(--proposal); cursor: pointer }
.switch[aria-checked="true"] { --face: var(--proposal); --mark: var(--paper) }
.switch:focus:not(:focus-visible) { outline: none }

.plate { fill: var(--face); stroke: var(--proposal); stroke-width: 1.2; transition: fill 0.2s }
.switch:hover .plate { stroke-width: 2.5 }
.track { fill: var(--mark); opacity: 0.35 }
circle { fill: var(--face); transition: translate 0.2s }
text { fill: var(--mark); font-weight: 600; text-anchor: start }

[aria-checked="true"] .track { opacity: 1 }
[aria-checked="true"] circle { translate: 10px }
