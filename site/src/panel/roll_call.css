section { display: grid; gap: 6px }
.floors { display: grid; grid-template-columns: max-content auto auto; justify-content: center; gap: 3px 8px; align-items: center }
.floor { color: var(--muted-foreground); font-family: var(--font-heading); font-weight: 700 }
.household { display: flex; flex-wrap: wrap; gap: 3px }
.side-west { justify-content: end }

.person, .tally li { display: flex; align-items: center; gap: 4px; color: var(--tone); font-size: 12.5px; white-space: nowrap }

.person {
  padding: 3px 7px;
  border-radius: 12px;
  background: color-mix(in srgb, var(--tone) 15%, transparent);
  opacity: 1;
}

.person:enabled:hover { background: color-mix(in srgb, var(--tone) 30%, transparent) }
.hurt { box-shadow: inset 0 0 0 1.5px #ff7b7b }

.is-asleep { --tone: #b3bce6 }
.is-moving { --tone: #7fd0ff }
.is-waiting { --tone: #ffb25e }
.is-guided { --tone: #ffe36e }
.is-overcome { --tone: #ff8f8f }
.is-out { --tone: #7fe0a8 }

.tally { display: flex; flex-wrap: wrap; justify-content: center; align-content: start; gap: 0 12px; min-height: 38px; margin: 0; padding: 0 }
.tally li { margin: 0 }
