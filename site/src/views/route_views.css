/* A finger that moves up or down still scrolls the page. */
.turntable { margin-block: auto; border-radius: var(--radius); cursor: grab; touch-action: pan-y pinch-zoom; }
.turntable:active { cursor: grabbing; }

header { min-height: 1.9rem; }
