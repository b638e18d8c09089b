.app { display: grid; height: 100dvh }

main { display: flex; flex-direction: column; gap: 0.6rem; min-width: 0; min-height: 0; padding: 0.75rem 1rem }
