.overview { padding: 0.35rem 0.75rem 0.2rem; border: 1px solid var(--border); border-radius: var(--radius); background: var(--card) }
.map { position: relative; padding-top: 16px; cursor: pointer; touch-action: pan-y; user-select: none; -webkit-user-select: none }
svg { display: block; width: 100%; height: 40px }

.bend { fill: var(--curve-bed) }
.entered { fill: var(--sound); fill-opacity: 0.7 }
.not-entered { fill: var(--pale) }
.worn-bar { fill: var(--worn) }
.failed-bar { fill: var(--failed) }
.underline { fill: var(--breach-text); stroke: var(--breach-text); vector-effect: non-scaling-stroke }

.flag, .here { position: absolute; translate: -50% }
.here { top: 15px; bottom: 0; width: 3px; border-radius: 2px; background: var(--foreground) }

.flag {
  top: 0;
  padding: 0 4px;
  border-radius: 4px;
  outline: 1px solid var(--card);
  background: var(--bundle);
  color: #fff;
  font-size: 10px;
  font-weight: 700;
  line-height: 14px;
}

.crowded { top: 15px }

@media screen and (width < 600px) {
  .flag { top: 5px; height: 8px; font-size: 0 }
}

@media print {
  .here { display: none }
}
