{
  "defaults": { "Proxy": "auto" },
  "groups": [
    { "id": 1, "name": "Acme",
      "overrides": { "Proxy": "hq.proxy" } },
    { "id": 2, "parent": 1, "name": "Lab",
      "overrides": { "Proxy": "" } },
    { "id": 3, "parent": 1, "name": "Sales" }
  ]
}
