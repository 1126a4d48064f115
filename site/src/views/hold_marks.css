/* It hangs under the slider, whose thumb stops half its width short of each end. */
.hold-marks { position: absolute; top: calc(50% + 8px); inset-inline: 8px; display: grid; gap: 1px; pointer-events: none }
.line { position: relative; height: 4px }
span { position: absolute; inset-block: 0; min-width: 3px; border-radius: 2px; background: var(--ribbon) }
