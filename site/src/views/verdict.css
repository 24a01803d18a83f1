.content { display: grid; gap: 14px; text-align: center; --star-size: 48px; }
h2 { margin: 0; font-size: 30px; }
p { margin: 0; }
.objection { color: var(--wrong); font: 700 19px/1.3 var(--font-heading); }

.exhibits { display: grid; grid-template-columns: 1fr auto 1fr; align-items: center; gap: 12px; }
.exhibits b { color: var(--wrong); font-size: 40px; }
figure { display: grid; grid-template-columns: 1fr 1fr; align-items: center; gap: 6px 4px; margin: 0; }
figure :global(.part-icon) { padding: 12px; border: 2px solid var(--ink); border-radius: 50%; background: #565160; }
figcaption { grid-column: span 2; color: inherit; font-weight: 700; }

.lineup { display: grid; grid-template-columns: repeat(7, 1fr); gap: 6px 2px; }
.lineup span { animation: cheer 0.7s calc(var(--turn) * 70ms) 3; }

@keyframes cheer {
  40% { translate: 0 -12px; }
}
