.report { width: min(34rem, 100vw - 24px); }
h2 { margin: 0; font-size: 26px; outline: none; }
h3 { margin: 14px 0 0; font-size: 19px; }
p { margin: 4px 0 0; }
ul { display: grid; gap: 4px; margin: 6px 0 0; padding-left: 20px; }
.actions { margin-top: 16px; }
