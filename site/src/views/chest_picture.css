svg { display: block; width: 100%; stroke: #3d2210; stroke-width: 2; stroke-linejoin: round }

.shadow { fill: rgb(0 0 0 / 0.15); stroke: none }
.wood { fill: #96552a }
.inside { fill: #57301a }
.rim { fill: none; stroke: #f2bd4b; stroke-width: 3 }
.metal { fill: #f2bd4b }
.ruby { fill: #ee4d5f }
.jade { fill: #3fcfa5 }
.glint { fill: #fff6d8; stroke: none }
.plank { opacity: 0.35 }
.keyhole { stroke-width: 4; stroke-linecap: round }

@media (prefers-reduced-motion: no-preference) {
  .open { transform-origin: bottom; animation: jolt 0.35s ease-out }
  .raised-lid { transform-origin: 60px 58px; animation: lift 0.3s cubic-bezier(0.3, 1.5, 0.6, 1) }
}

@keyframes jolt { 30% { transform: scale(1.07, 0.92) } }
@keyframes lift { from { transform: scaleY(0.2) } }
