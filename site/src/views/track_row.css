/* The strip finds the tie under the pointer by arithmetic, so every row has just this height. */
.track-row {
  --column: calc(100% / var(--columns));
  position: relative;
  height: var(--row-pitch);
  font-size: 11px;
  line-height: 16px;
}

/* Each of these covers the columns from --from up to --to. */
.ballast, .rails, .band, .curve-name, .cursor {
  position: absolute;
  box-sizing: border-box;
  left: calc(var(--from) * var(--column));
  width: calc((var(--to) - var(--from)) * var(--column));
}

.ballast { top: 20px; height: 62px; border-radius: 3px; background: var(--ballast) }

.rails {
  top: 35px;
  height: 32px;
  border-block: 3px solid var(--steel);
  filter: drop-shadow(0 1px 0 #0009);
}

.curve { top: 3px; height: 79px; border-radius: 6px; background: var(--curve-bed) }
.curve-name { top: 3px; container: curve-name / inline-size }

.curve-name span {
  margin-left: 3px;
  color: var(--curve);
  font-weight: 700;
  letter-spacing: 0.08em;
  text-transform: uppercase;
}

@container curve-name (width < 47px) {
  .curve-name span { display: none }
}

.tie-number {
  position: absolute;
  top: 3px;
  left: calc(var(--from) * var(--column));
  padding-left: 3px;
  border-left: 1px solid var(--border);
  color: var(--muted-foreground);
}

.ties { position: absolute; inset: 24px 0 auto; display: flex; height: 54px }

/* A tie's shape tells its condition too: a worn one is split, and a failed one is broken. */
.tie {
  --cover: none;
  position: relative;
  width: var(--column);
  background: var(--cover), var(--wood) center / 64% 100% no-repeat;
}

.sound { --wood: var(--sound-wood) }
.worn { --wood: var(--worn-wood) }
.failed { --wood: var(--failed-wood) }
.new { --wood: var(--new-wood) }
.not-entered { --wood: var(--pale-wood) }
.locked { --cover: var(--planks) }

.picked::after {
  content: "";
  position: absolute;
  z-index: 1;
  top: 50%;
  left: 50%;
  width: 9px;
  height: 9px;
  translate: -50% -50%;
  border-radius: 50%;
  background: var(--paint);
  box-shadow: 0 0 0 2px #fff, 0 1px 3px 2px #0006;
}

.pinned::after { border-radius: 0; rotate: 45deg; background: var(--pin) }
.extra::after { width: 12px; height: 12px; border-radius: 2px; background: var(--plus), #fff; box-shadow: 0 0 0 1px #fff, 0 1px 3px 1px #0006 }

.joint::before {
  content: "";
  position: absolute;
  z-index: 1;
  inset: 9px -3px;
  border-block: 7px solid var(--joint-bar);
  border-radius: 2px;
  filter: drop-shadow(0 0 1px var(--card));
}

.of-row, .of-joint { border: 2px solid var(--breach) }
.of-row { top: 20px; height: 62px; border-radius: 5px; background: #ff3b3026; box-shadow: 0 0 6px #ff3b3080 }
.of-joint { top: 28px; height: 46px; border-radius: 16px; border-color: var(--joint-breach); border-width: 3px }

.of-stretch {
  top: 85px;
  height: 19px;
  border-top: 2px solid var(--breach);
  border-radius: 0 0 6px 6px;
  background: var(--breach-bed);
  color: var(--breach-text);
  container-type: inline-size;
}

.of-stretch span { display: block; overflow: hidden; text-align: center; text-overflow: ellipsis; white-space: nowrap }

@container (width < 7rem) {
  .of-stretch span { visibility: hidden }
}

.stuck { top: 78px; height: 4px; display: flex; justify-content: center; background: var(--foreground) }
.stuck.began-earlier { justify-content: start }
.stuck.goes-on { justify-content: end }

.stuck span {
  z-index: 1;
  height: 16px;
  margin-top: -4px;
  padding: 0 5px;
  border-radius: 4px;
  background: var(--foreground);
  color: var(--card);
  font-weight: 700;
  white-space: nowrap;
}

.began-earlier { border-left: 0; border-top-left-radius: 0; border-bottom-left-radius: 0 }
.goes-on { border-right: 0; border-top-right-radius: 0; border-bottom-right-radius: 0 }

.cursor { top: 18px; height: 66px; border: 2px solid var(--foreground); border-radius: 5px }

.drop {
  position: absolute;
  top: 1px;
  left: calc((var(--from) + 0.5) * var(--column));
  display: flex;
  align-items: center;
  gap: 3px;
  padding: 0 5px;
  translate: -50%;
  border-radius: 4px;
  background: var(--bundle);
  color: #fff;
  font-weight: 700;
}

.drop::after {
  content: "";
  position: absolute;
  top: 100%;
  left: calc(50% - 5px);
  border: 5px solid transparent;
  border-top-color: var(--bundle);
}
