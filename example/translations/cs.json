{
  "menu": { "start": "Nová hra", "quit": "Ukončit" },
  "hints": ["Tvůj meč je tupý.", "Stojí 5 €."]
}
