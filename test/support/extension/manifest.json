{
  "manifest_version": 3,
  "name": "Tabs for the tests",
  "version": "1",
  "permissions": ["debugger", "sessions", "tabs"],
  "background": { "service_worker": "tabs_worker.js" }
}
