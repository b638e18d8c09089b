@import "stet/look";

@palette { color: #1668c9; gray: warm }

:root {
  --sound: light-dark(#6a5543, #8a7159);
  --pale: color-mix(in srgb, var(--sound) 26%, transparent);
  --worn: #e2a52f;
  --failed: light-dark(#d5301f, #f2553f);
  --new: light-dark(#2f9e5b, #3fb970);
  --paint: light-dark(#0f74e8, #3d96ff);
  --pin: #14171a;
  --bundle: #1f7d46;
  --ballast: light-dark(#ebe6de, #2c2925);
  --steel: light-dark(#b4bcc4, #aab2ba);
  --joint-bar: light-dark(#22272d, #f0f3f6);
  --curve: light-dark(#17707a, #7fd3dc);
  --curve-bed: light-dark(#cbe8ea, #173d42);
  --breach: light-dark(#d21f1f, #ff6b5e);
  --breach-bed: light-dark(#fde3df, #4a1e1a);
  --breach-text: light-dark(#951616, #ffc4bd);
  --joint-breach: light-dark(#b01fd2, #e083ff);

  --sound-wood: linear-gradient(var(--sound), var(--sound));
  --pale-wood: linear-gradient(var(--pale), var(--pale));
  --worn-wood: linear-gradient(93deg, var(--worn) 43%, #8a5a10 47% 53%, var(--worn) 57%);
  --failed-wood: linear-gradient(155deg, var(--failed) 45%, transparent 46% 54%, var(--failed) 55%);
  --new-wood: radial-gradient(circle, #fff 2.5px, var(--new) 3.5px);
  --planks: repeating-linear-gradient(light-dark(#39414bb0, #c5ccd4a0) 0 2px, transparent 2px 6.5px);
  --plus: linear-gradient(var(--paint) 0 0) center / 10px 2px no-repeat, linear-gradient(var(--paint) 0 0) center / 2px 10px no-repeat;

  /* On a small screen, this is the height of the track and of the lists. */
  --list-height: 65dvh;
}

/* These are small copies of the marks on the track, for the key and the lists. */
.sign { display: inline-block; flex: none; box-sizing: border-box; width: 20px; height: 13px }
.for-pin::before { content: ""; display: block; width: 9px; height: 9px; margin: 2px auto; rotate: 45deg; background: var(--pin); box-shadow: 0 0 0 1.5px #fff }
.for-row-breach { border: 2px solid var(--breach); border-radius: 3px; background: #ff3b3026 }
.for-stretch-breach { border-top: 2px solid var(--breach); border-radius: 0 0 4px 4px; background: var(--breach-bed) }
.for-joint-breach { border: 2px solid var(--joint-breach); border-radius: 7px }

/* A message that comes up during a press mustn't take its click, or bring a scroll bar that moves the page. */
.is-pressed :is(.toasts, .toast), .is-pressed ~ #notices { pointer-events: none }
body { padding-bottom: 0 }
