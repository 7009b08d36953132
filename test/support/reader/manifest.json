{
  "name": "A stand-in for a screen reader",
  "version": "1",
  "manifest_version": 3,
  "background": { "service_worker": "worker.js" },
  "automation": { "desktop": true }
}
