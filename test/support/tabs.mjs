// Does to a tab what a browser's own menus do. Only an extension can ask for that.
import { writeFileSync } from "node:fs";
import { join } from "node:path";
import { setTimeout as sleep } from "node:timers/promises";
import { attach, withBrowser } from "./chromium.mjs";

// The steps are given a tab, whose `page` is the one in front after each of its methods.
export function withTab(steps) {
  return withBrowser([`--load-extension=${join(import.meta.dirname, "extension")}`], async (send, url) => {
    const extension = await findExtension(send);
    if (!extension) return writeFileSync(process.env.SKIP_FILE, "This Chromium loads no extensions.");

    let id;
    async function go(action) {
      await tab.page?.detach();
      id = await extension.run(action, id, url);
      await extension.run(showLoaded, id);
      const targets = await extension.run(() => chrome.debugger.getTargets());
      tab.page = await attach(send, targets.find((target) => target.tabId === id).id);
      await tab.page.waitFor(".crumbs path");
    }

    const tab = {
      reload: () => tab.page.reload(),
      discard: () => go(discard),
      duplicate: () => go(async (id) => (await chrome.tabs.duplicate(id)).id),
      reopen: () => go(reopen),
    };

    await go(async (_, url) => (await chrome.tabs.create({ url })).id);
    await steps(tab);
  });
}

async function findExtension(send) {
  for (let tries = 0; tries < 300; tries++) {
    const { targetInfos } = await send("Target.getTargets");
    const worker = targetInfos.find((target) => target.url.endsWith("/tabs_worker.js"));
    if (worker) {
      const extension = await attach(send, worker.targetId);
      while (!(await extension.run(() => Boolean(globalThis.chrome?.tabs)))) await sleep(100);
      return extension;
    }

    await sleep(100);
  }
}

// These three run in the extension.
async function discard(id) {
  await chrome.tabs.create({ url: "about:blank" });
  return (await chrome.tabs.discard(id)).id;
}

async function reopen(id) {
  await chrome.tabs.remove(id);
  return (await chrome.sessions.restore()).tab.id;
}

async function showLoaded(id) {
  await chrome.tabs.update(id, { active: true });
  while ((await chrome.tabs.get(id)).status !== "complete") {
    await new Promise((resolve) => setTimeout(resolve, 50));
  }
}
