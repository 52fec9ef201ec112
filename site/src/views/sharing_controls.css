.buttons { display: flex; gap: 0.4rem; margin-inline-start: auto }
.finding { padding: 0; overflow-wrap: anywhere }
footer { text-align: end }
