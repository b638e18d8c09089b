.caption { display: flex; flex-wrap: wrap; justify-content: space-between; align-items: baseline; gap: 0 1rem; font-size: 0.8rem }
p, li { margin: 0 }

ul { display: grid; grid-auto-flow: column; grid-template-rows: repeat(5, auto); gap: 0.3rem; margin: 0; padding: 0 }
li { display: flex; align-items: center; gap: 0.5rem; font-size: 0.8rem }

.for-pick { background: radial-gradient(circle, var(--paint) 5px, transparent 6px) }
.for-extra { width: 14px; height: 14px; margin-inline: 3px; border: 1px solid var(--steel); border-radius: 3px; background: var(--plus), #fff }
.for-new { height: 16px; background: var(--new-wood) center / 11px 100% no-repeat }
.for-pale { height: 16px; background: var(--pale-wood) center / 11px 100% no-repeat }
.for-bend { border-radius: 3px; background: var(--curve-bed) }
.for-drop { display: grid; place-content: center; height: 15px; border-radius: 3px; background: var(--bundle); color: #fff; font-size: 10px }
