// The one fact that elimination rests on: a mix of free motions is free too.
import ../frame { Bar, Joint }
import ../motion { Motion }

// `scale` times `mixed` is `a` times `u`, less `b` times `v`.
pub spec fn is_mix(scale: Int, mixed: Motion, a: Int, u: Motion, b: Int, v: Motion) -> Bool {
  mixed.speeds.size == u.speeds.size
    and v.speeds.size == u.speeds.size
    and every at in 0..u.speeds.size {
      scale * mixed.speed(at) == a * u.speed(at) - b * v.speed(at)
    }
}

pub spec fn mix(a: Int, u: Motion, b: Int, v: Motion) -> Motion {
  claim if v.speeds.size == u.speeds.size { is_mix(1, result, a, u, b, v) }

  Motion { speeds: range_list(0, u.speeds.size).map(at => a * u.speed(at) - b * v.speed(at)) }
}

pub proof fn stretches_mix(
  scale: Int,
  mixed: Motion,
  a: Int,
  u: Motion,
  b: Int,
  v: Motion,
  joints: [Joint],
  bar: Bar,
) {
  require is_mix(scale, mixed, a, u, b, v)
  claim scale * mixed.stretch(joints, bar)
    == a * u.stretch(joints, bar) - b * v.stretch(joints, bar)

  // A stretch is made of four speeds, and each of those mixes.
  prove scale * mixed.speed(2 * bar.to) == a * u.speed(2 * bar.to) - b * v.speed(2 * bar.to)
  prove scale * mixed.speed(2 * bar.to + 1)
    == a * u.speed(2 * bar.to + 1) - b * v.speed(2 * bar.to + 1)
  prove scale * mixed.speed(2 * bar.from) == a * u.speed(2 * bar.from) - b * v.speed(2 * bar.from)
  prove scale * mixed.speed(2 * bar.from + 1)
    == a * u.speed(2 * bar.from + 1) - b * v.speed(2 * bar.from + 1)
}

pub proof fn mix_is_free(
  scale: Int,
  mixed: Motion,
  a: Int,
  u: Motion,
  b: Int,
  v: Motion,
  joints: [Joint],
  bars: [Bar],
) {
  require scale != 0,
    is_mix(scale, mixed, a, u, b, v),
    u.is_free(joints, bars),
    v.is_free(joints, bars)
  claim mixed.is_free(joints, bars)

  prove every bar in bars { mixed.stretch(joints, bar) == 0 } by {
    stretches_mix(scale, mixed, a, u, b, v, joints, bar)
  }
}

// `balanced` is `u` with some of `pivot` mixed in. It keeps the length of `bar`, and of any bar
// that they both keep. Wherever the pivot is still, it moves just if `u` does.
pub spec fn is_balanced(
  balanced: Motion,
  u: Motion,
  pivot: Motion,
  joints: [Joint],
  bar: Bar,
) -> Bool {
  balanced.speeds.size == u.speeds.size
    and balanced.stretch(joints, bar) == 0
    and (every kept: Bar {
      if u.stretch(joints, kept) == 0 and pivot.stretch(joints, kept) == 0 {
        balanced.stretch(joints, kept) == 0
      }
    })
    and every at in 0..u.speeds.size {
      if pivot.speed(at) == 0 { (balanced.speed(at) == 0) == (u.speed(at) == 0) }
    }
}

pub proof fn mix_is_balanced(
  scale: Int,
  mixed: Motion,
  u: Motion,
  pivot: Motion,
  joints: [Joint],
  bar: Bar,
) {
  spec a = pivot.stretch(joints, bar)
  spec b = u.stretch(joints, bar)

  require scale != 0, a != 0, is_mix(scale, mixed, a, u, b, pivot)

  claim is_balanced(mixed, u, pivot, joints, bar)

  stretches_mix(scale, mixed, a, u, b, pivot, joints, bar)
  prove every kept: Bar {
    if u.stretch(joints, kept) == 0 and pivot.stretch(joints, kept) == 0 {
      mixed.stretch(joints, kept) == 0
    }
  } by {
    stretches_mix(scale, mixed, a, u, b, pivot, joints, kept)
  }
}
