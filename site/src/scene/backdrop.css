.moon { fill: #fff1c4 }
.far-hill { fill: #5b5192 }
.far-fir { fill: #37356e }
.near-hill { fill: #7c74b2 }
.snow { fill: #e4e3f7 }
.flake { fill: white; opacity: 0.5 }

@media (prefers-reduced-motion: no-preference) {
  .flake { animation: drift 9s linear infinite }
}

@keyframes drift {
  from { opacity: 0; transform: translate(0, -70px) }
  30%, 70% { opacity: 0.6 }
  to { opacity: 0; transform: translate(24px, 70px) }
}
