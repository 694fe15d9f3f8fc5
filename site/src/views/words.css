.words { margin: 0; color: #93a4d2; font-family: var(--font-heading); font-style: italic; overflow-wrap: anywhere }
.sung { color: #fff3da }
