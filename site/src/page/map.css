/* A pointer uses the canvas, so these buttons only show when the keyboard reaches them. */
.site { position: absolute; width: 28px; height: 28px; translate: -50% -50%; border-radius: 50%; opacity: 0; pointer-events: none; }
.site:focus-visible { opacity: 1; outline: 3px solid white; }
