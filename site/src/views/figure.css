.figure { width: var(--figure-width, 2.5rem); height: auto; flex: none; overflow: visible; }

.hat, .shirt { fill: currentColor; }
.face { fill: #8a5634; }
.arm { fill: none; stroke: #8a5634; stroke-width: 2.8; stroke-linecap: round; stroke-linejoin: round; }
.trousers { fill: light-dark(#33302c, #c9b48a); }
.shoe { fill: #fff; stroke: #191613; stroke-width: 0.9; stroke-linejoin: round; }

.outline :is(path, circle) { fill: none; stroke: var(--tone); stroke-width: 0.9; stroke-dasharray: 2 1.5; }

.leg.left { transform-origin: 17px 35px; }
.leg.right { transform-origin: 23px 35px; }
.arm.left { transform-origin: 13.5px 22px; }
.arm.right { transform-origin: 26.5px 22px; }
.body { transform-origin: 20px 36px; }
.head { transform-origin: 20px 18px; }

.pose-slumped .body { transform: rotate(7deg); }
.pose-slumped .head { transform: translateY(1.5px) rotate(22deg); }

/* Every figure starts on the same beat, so a ready cast steps in unison. It rests after six bars. */
@media (prefers-reduced-motion: no-preference) {
  .pose-dancing .leg.left, .pose-dancing .arm.left { animation: kick-left 0.9s 6; }
  .pose-dancing .leg.right, .pose-dancing .arm.right { animation: kick-right 0.9s 6; }
  .pose-dancing .body { animation: sway 0.9s 6; }
}

@keyframes kick-left {
  12%, 37% { transform: rotate(26deg); }
  25%, 50% { transform: none; }
}

@keyframes kick-right {
  50%, 75% { transform: none; }
  62%, 87% { transform: rotate(-26deg); }
}

@keyframes sway {
  25% { transform: translateY(1px) rotate(6deg); }
  75% { transform: translateY(1px) rotate(-6deg); }
}
