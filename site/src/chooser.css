.chooser { width: min(980px, 100vw - 20px); max-width: none }
.levels { display: grid; grid-template-columns: repeat(auto-fill, minmax(135px, 1fr)); gap: 8px; margin: 12px 0 16px }

.level { display: grid; justify-items: center; gap: 0; padding: 8px 4px 10px; border-radius: 12px; background: #ffffff0a; text-align: center }
.level:hover { background: #ffffff1c }
.level.current { box-shadow: inset 0 0 0 2px var(--primary) }
.level canvas { position: static; width: 120px; height: 128px }
.level small { color: var(--muted-foreground) }
.level .star { color: var(--gold) }
