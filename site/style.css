@import "stet/look";

@palette { color: #c22f45; gray: warm }

:root {
  --radius: 12px;
  --font-heading: "Iowan Old Style", "Palatino Linotype", Palatino, Georgia, serif;
  --night: #15122e;
  --dusk: #29234f;
  --cream: #fff6e6;
  --cocoa: #46240f;
  --biscuit: #e0a561;
  --gingerbread: #8f4f24;
  --shingle: #7c2836;
  --fir: #27603f;
  --gold: #ffc94a;
  --cherry: #e5334d;
  --mint: #6fe3b4;
}

html, body, .page { background: var(--night) }

[data-tint="mint"] { --tint: var(--mint) }
[data-tint="rose"] { --tint: #ff9ccb }
[data-tint="sky"] { --tint: #7cc8ff }
[data-tint="lemon"] { --tint: #fff066 }
[data-tint="lilac"] { --tint: #cfa8ff }
[data-tint="berry"] { --tint: #ea5fe0 }
[data-tint="indigo"] { --tint: #7482ff }
[data-tint="lime"] { --tint: #b4d92e }
[data-tint="coral"] { --tint: #ff7a52 }
[data-tint="cobalt"] { --tint: #1f8fd6 }
[data-tint="slate"] { --tint: #a9b1c2 }
[data-tint="plum"] { --tint: #9548c9 }
[data-tint="olive"] { --tint: #8a9422 }

.star {
  flex: none;
  width: 1.25em;
  height: 1.25em;
  background: var(--unearned, #e4d0ad);
  clip-path: polygon(50% 0, 66% 31%, 100% 37%, 76% 62%, 81% 96%, 50% 81%, 19% 96%, 24% 62%, 0 37%, 34% 31%);
}

.star.earned { background: #ffb61e }

/* High contrast has just one ink, so an earned star is solid, and an unearned one is an outline. */
@media (forced-colors: active) {
  .star, .star.earned { forced-color-adjust: none; background: var(--star-ink, CanvasText) }

  .star:not(.earned) {
    clip-path: polygon(
      evenodd,
      50% 0, 66% 31%, 100% 37%, 76% 62%, 81% 96%, 50% 81%, 19% 96%, 24% 62%, 0 37%, 34% 31%, 50% 0,
      50% 24%, 59% 41%, 78% 44%, 64% 58%, 67% 77%, 50% 68%, 33% 77%, 36% 58%, 22% 44%, 41% 41%, 50% 24%
    );
  }
}

dialog { width: min(36rem, 100% - 2rem); background: var(--cream); color: var(--cocoa) }
