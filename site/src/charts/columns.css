.stacks { position: absolute; inset: 0; display: flex; }
.stacks div { flex: 1; display: flex; flex-direction: column-reverse; padding-inline: var(--column-gap, 1px); }
i { flex: none; background: var(--series); transition: height 0.25s; }
