<style>
@page { size: A4; margin: 12mm }
body { max-width: 186mm; margin: 0 auto; font: 11pt/1.35 sans-serif; color: black; background: white }
h1 { font-size: 18pt; margin: 0 0 2mm }
h2 { font-size: 15pt; margin: 0 0 1mm; break-after: avoid }
p { margin: 0 0 2mm; break-after: avoid }
figure { margin: 0; text-align: center; break-inside: avoid }
figcaption { font-weight: bold; overflow-wrap: anywhere }
.card { border: 1pt solid black; padding: 3mm; margin: 0 0 5mm; break-inside: avoid; page-break-inside: avoid }
.card div { display: flex; gap: 3mm }
.card figure { flex: 1; min-width: 0 }
.card svg { display: block; width: 100%; height: auto; max-height: 85mm }
.answer { border-top: 1pt solid black; padding: 2mm 0; margin-top: 2mm }
.answer figure { display: inline-block; vertical-align: top; max-width: 90mm; margin: 1mm }
.answer svg { display: block; margin: 0 auto; max-width: 100%; height: auto }
</style>
