┌──────────────────────────────┐
│ Pebble OS 0.3 — “Crème”      │
├───────────────┬──────────────┤
│ memory 640K   │ uptime ∞     │
└───────────────┴──────────────┘
Démarrage du système… ça marche
Größe geprüft, Ärger übersehen
Čeština, mañana, naïve, École
ЗАГРУЗКА ЯДРА: всё ГОТОВО ☃
[████████████▒▒▒▒░░░░░░░░] 50%
