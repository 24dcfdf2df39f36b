{
  "defaults": {
    "Time zone": "UTC",
    "Language": "English",
    "Proxy": "auto",
    "Screen lock": "30 min",
    "Login banner": "Welcome"
  },
  "groups": [
    { "id": 1, "name": "Northwind", "overrides": { "Proxy": "hq.proxy", "Screen lock": "15 min", "Login banner": "Staff only" } },

    { "id": 2, "parent": 1, "name": "Americas", "overrides": { "Time zone": "Eastern" } },
    { "id": 3, "parent": 2, "name": "Austin", "overrides": { "Time zone": "Central" } },
    { "id": 4, "parent": 3, "name": "Platform", "overrides": { "Proxy": "", "Screen lock": "15 min" } },
    { "id": 5, "parent": 3, "name": "Support", "overrides": { "Time zone": "Central" } },
    { "id": 6, "parent": 2, "name": "Montréal" },
    { "id": 7, "parent": 6, "name": "Design", "overrides": { "Language": "French" } },
    { "id": 8, "parent": 6, "name": "Research", "overrides": { "Language": "French", "Proxy": "" } },

    { "id": 9, "parent": 1, "name": "Asia Pacific", "overrides": { "Proxy": "ap.proxy" } },
    { "id": 10, "parent": 9, "name": "Tokyo", "overrides": { "Time zone": "Japan", "Language": "Japanese" } },
    { "id": 11, "parent": 10, "name": "Kiosks", "overrides": { "Screen lock": "1 min", "Login banner": "" } },
    { "id": 12, "parent": 10, "name": "Logistics" },
    { "id": 13, "parent": 10, "name": "Retail", "overrides": { "Login banner": "" } },
    { "id": 14, "parent": 10, "name": "Showroom", "overrides": { "Login banner": "" } },

    { "id": 15, "parent": 1, "name": "Europe", "overrides": { "Proxy": "eu.proxy", "Screen lock": "10 min", "Login banner": "GDPR note" } },
    { "id": 16, "parent": 15, "name": "Berlin", "overrides": { "Language": "German" } },
    { "id": 17, "parent": 16, "name": "Finance", "overrides": { "Time zone": "CET", "Screen lock": "5 min" } },
    { "id": 18, "parent": 16, "name": "Legal", "overrides": { "Time zone": "CET", "Language": "German", "Screen lock": "5 min" } },
    { "id": 19, "parent": 16, "name": "Robotics", "overrides": { "Time zone": "CET", "Language": "English", "Proxy": "", "Screen lock": "5 min" } },
    { "id": 20, "parent": 15, "name": "Lisbon", "overrides": { "Time zone": "WET", "Language": "Portuguese", "Screen lock": "5 min" } },
    { "id": 21, "parent": 20, "name": "Marketing" },
    { "id": 22, "parent": 20, "name": "Sales", "overrides": { "Proxy": "eu.proxy" } }
  ]
}
