// Drives the built site in Chromium, for what a page test can't see: real time and real pixels.
import { spawn } from "node:child_process";
import { once } from "node:events";
import fs from "node:fs";
import http from "node:http";
import os from "node:os";
import path from "node:path";
import { setTimeout as sleep } from "node:timers/promises";

const types = { ".html": "text/html", ".js": "text/javascript", ".css": "text/css" };

// Calls `use` with a function that opens a tab. The tabs share their storage.
export async function withBrowser(use, site = process.env.SITE) {
  const server = http.createServer((request, response) => {
    const file = path.join(site, request.url === "/" ? "index.html" : request.url);
    if (!fs.existsSync(file)) return response.writeHead(404).end();
    response.setHeader("content-type", types[path.extname(file)] ?? "application/octet-stream");
    response.end(fs.readFileSync(file));
  });
  await once(server.listen(0, "127.0.0.1"), "listening");

  const folder = fs.mkdtempSync(path.join(os.tmpdir(), "deadline-clock-"));
  const chromium = spawn(
    process.env.CHROME_PATH || process.env.CHROME || "chromium",
    ["--headless", "--no-sandbox", "--remote-debugging-pipe", `--user-data-dir=${folder}/profile`],
    { detached: true, stdio: ["ignore", "ignore", "ignore", "pipe", "pipe"] },
  );
  const send = connect(chromium);
  try {
    await send("Browser.setDownloadBehavior", { behavior: "allow", downloadPath: folder });
    await use(() => openTab(send, `http://127.0.0.1:${server.address().port}/`, folder));
  } finally {
    // Its helpers go too, or one could still be writing to the folder as that's removed.
    process.kill(-chromium.pid, "SIGKILL");
    await once(chromium, "close");
    server.close();
    fs.rmSync(folder, { recursive: true, force: true, maxRetries: 10 });
  }
}

function connect(chromium) {
  const waiting = new Map();
  let lastId = 0;
  let unread = "";
  chromium.stdio[4].setEncoding("utf8").on("data", (chunk) => {
    const messages = (unread + chunk).split("\0");
    unread = messages.pop();
    for (const message of messages.map((it) => JSON.parse(it))) waiting.get(message.id)?.(message);
  });

  return (method, params = {}, sessionId) => new Promise((resolve, reject) => {
    const timer = setTimeout(() => reject(new Error("The page hasn't answered in 60 s.")), 60_000);
    timer.unref();
    waiting.set(++lastId, ({ result, error }) => {
      if (error) reject(new Error(error.message));
      else resolve(result);
    });
    chromium.stdio[3].write(`${JSON.stringify({ id: lastId, method, params, sessionId })}\0`);
  });
}

async function openTab(send, url, folder) {
  const { targetId } = await send("Target.createTarget", { url: "about:blank", newWindow: true });
  const { sessionId } = await send("Target.attachToTarget", { targetId, flatten: true });
  const call = (method, params) => send(method, params, sessionId);

  // Runs a function in the page.
  async function run(code, ...values) {
    const { result, exceptionDetails } = await call("Runtime.evaluate", {
      expression: `(${code})(...${JSON.stringify(values)})`,
      awaitPromise: true,
      returnByValue: true,
    });
    if (exceptionDetails) throw new Error(exceptionDetails.exception.description);
    return result.value;
  }

  async function until(what, isSo) {
    for (let tries = 0; !(await isSo()); tries++) {
      if (tries === 600) throw new Error(`Gave up waiting for ${what}.`);
      await sleep(50);
    }
  }

  const drawn = () => run(() => new Promise((done) => requestAnimationFrame(() => setTimeout(done))));

  // Clicks the control with this label, or enters `value` in it.
  async function use(label, value) {
    await until(label, () => run((label, value) => {
      const control = [...document.querySelectorAll("button, input, textarea, [role=menuitem]")]
        .findLast((it) => (it.ariaLabel ?? (it.labels?.[0] ?? it).textContent.trim()) === label);
      if (!control) return false;
      if (value === null) control.click();
      else {
        control.value = value;
        for (const name of ["input", "change"]) control.dispatchEvent(new Event(name, { bubbles: true }));
      }
      return true;
    }, label, value));
    await drawn();
  }

  const tab = {
    run,
    call,
    type: use,
    async click(...labels) {
      for (const label of labels) await use(label, null);
    },
    texts: (css) => run((css) => [...document.querySelectorAll(css)].map((it) => it.textContent), css),
    async resize(width, height) {
      await call("Emulation.setDeviceMetricsOverride", { width, height, deviceScaleFactor: 1, mobile: false });
      await drawn();
    },
    async load() {
      await call("Page.navigate", { url });
      await until("the page", async () => (await tab.texts("h1")).length > 0);
      await drawn();
    },
    // The red, green and blue of each pixel across an element, above any label, as it's on the screen.
    async pixels(css) {
      const clip = await run((css) => {
        document.querySelector(css).scrollIntoView({ block: "center" });
        const box = document.querySelector(css).getBoundingClientRect();
        const [x, y] = [Math.round(box.x), Math.round(box.y + box.height / 5)];
        return { x, y, width: Math.round(box.right) - x, height: 1, scale: 1 };
      }, css);
      const { data } = await call("Page.captureScreenshot", { clip });
      return run(async (data) => {
        const image = await createImageBitmap(new Blob([Uint8Array.from(atob(data), (it) => it.charCodeAt())]));
        const canvas = new OffscreenCanvas(image.width, 1).getContext("2d");
        canvas.drawImage(image, 0, 0);
        return Array.from({ length: image.width }, (_, x) => [...canvas.getImageData(x, 0, 1, 1).data].slice(0, 3));
      }, data);
    },
    async importText(text) {
      fs.writeFileSync(`${folder}/import.csv`, text);
      await tab.click("File", "Import…");
      const { result } = await call("Runtime.evaluate", { expression: "document.querySelector('[type=file]')" });
      await call("DOM.setFileInputFiles", { objectId: result.objectId, files: [`${folder}/import.csv`] });
      await until("the file", () => run(() => document.querySelector("textarea.csv").value !== ""));
      await run(() => document.querySelector("dialog .primary").click());
      await drawn();
    },
    async download(item, name) {
      await tab.click("File", item);
      await until(name, () => fs.existsSync(`${folder}/${name}`) && fs.statSync(`${folder}/${name}`).size > 0);
      const text = fs.readFileSync(`${folder}/${name}`, "utf8");
      fs.rmSync(`${folder}/${name}`);
      return text;
    },
  };

  await tab.resize(1440, 1000);
  await tab.load();
  return tab;
}
