<style>
body { font: 14px/1.4 system-ui, sans-serif; color: #1c1c1c; max-width: 70em; margin: 2em auto; padding: 0 1em; }
h1 { margin-bottom: 0; }
h2 { margin: 1.6em 0 0.4em; font-size: 1.15em; break-after: avoid; }
table { border-collapse: collapse; width: 100%; }
tr { break-inside: avoid; }
th, td { padding: 0.35em 0.6em; border-bottom: 1px solid #ccc; text-align: left; vertical-align: top; }
th { background: #eee; }
.number { text-align: right; font-variant-numeric: tabular-nums; }
.summary { font-size: 1.25em; font-weight: bold; }
.awarded, .total { font-weight: bold; }
.problem { color: #b00020; font-weight: bold; }
.reason td { background: #fff8e1; }
.reason p { margin: 0.2em 0; white-space: pre-wrap; }
.note { color: #555; }
</style>
