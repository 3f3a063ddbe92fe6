.board { border-radius: 0.75rem; cursor: ew-resize; touch-action: pan-y pinch-zoom; user-select: none }

.scissors-buttons { display: flex; align-items: center; gap: 0.4rem; color: var(--faded) }
