// Serves the built site, and opens it in Chromium.
import { spawn } from "node:child_process";
import { once } from "node:events";
import { mkdtemp, readFile, rm } from "node:fs/promises";
import { createServer } from "node:http";
import { tmpdir } from "node:os";
import { extname, join } from "node:path";

const types = { ".html": "text/html", ".js": "text/javascript", ".css": "text/css" };

function serve(site) {
  return createServer(async (request, response) => {
    const file = request.url === "/" ? "index.html" : request.url;
    const body = await readFile(join(site, file)).catch(() => null);
    response.writeHead(body ? 200 : 404, { "content-type": types[extname(file)] ?? "text/plain" });
    response.end(body);
  }).listen(0, "127.0.0.1");
}

// Returns a function that sends a command of the DevTools protocol, and waits for its result.
function connect(browser) {
  const waiting = new Map();
  let lastId = 0, unread = "";
  browser.stdio[4].setEncoding("utf8").on("data", (chunk) => {
    const messages = (unread + chunk).split("\0");
    unread = messages.pop();
    for (const message of messages.map((text) => JSON.parse(text))) waiting.get(message.id)?.(message);
  });

  return (method, params, sessionId) => new Promise((resolve, reject) => {
    waiting.set(++lastId, ({ result, error }) => error ? reject(Error(error.message)) : resolve(result));
    browser.stdio[3].write(JSON.stringify({ id: lastId, method, params, sessionId }) + "\0");
  });
}

export async function withPage(site, use) {
  const server = serve(site);
  await once(server, "listening");

  // If Chromium dies or runs out of time, the script then fails, and doesn't wait for ever.
  server.unref();
  const profile = await mkdtemp(join(tmpdir(), "printout-"));
  const flags = ["--headless", "--remote-debugging-pipe", `--user-data-dir=${profile}`];

  // Chromium won't start its sandbox as root.
  if (process.getuid() === 0) flags.push("--no-sandbox");
  const browser = spawn(process.env.CHROME_PATH ?? process.env.CHROME ?? "chromium", flags, {
    stdio: ["ignore", "ignore", "ignore", "pipe", "pipe"],
    timeout: 600_000,
  });

  const exited = once(browser, "exit");
  const call = connect(browser);
  try {
    const { targetId } = await call("Target.createTarget", { url: "about:blank" });
    const { sessionId } = await call("Target.attachToTarget", { targetId, flatten: true });
    const send = (method, params) => call(method, params, sessionId);
    const evaluate = async (expression) => {
      const { result, exceptionDetails } = await send("Runtime.evaluate", { expression, returnByValue: true });
      if (exceptionDetails) throw Error(result.description);
      return result.value;
    };

    await send("Page.navigate", { url: `http://127.0.0.1:${server.address().port}/` });
    while (!(await evaluate(`!!document.querySelector("input")`))) await new Promise((go) => setTimeout(go, 50));
    await use({
      send,
      evaluate,
      async type(label, text) {
        await evaluate(`{ const field = document.querySelector('input[aria-label="${label}"]'); field.focus(); field.select() }`);
        await send("Input.insertText", { text });
      },
    });
  } finally {
    call("Browser.close");
    await exited;
    server.close();
    await rm(profile, { recursive: true, force: true, maxRetries: 5 });
  }
}
