@media (prefers-reduced-motion: no-preference) {
  .sprinkle { transform-box: fill-box; transform-origin: center; animation: tumble 2s ease-in }
}

@keyframes tumble {
  90% { opacity: 1 }
  to { opacity: 0; transform: translateY(590px) rotate(620deg) }
}
