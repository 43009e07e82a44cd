// Serves the built site, and opens it in Chromium. It's for what Stet's page tests can't set up.
import { spawn } from "node:child_process";
import { once } from "node:events";
import fs from "node:fs";
import http from "node:http";
import os from "node:os";
import path from "node:path";

const types = { ".html": "text/html", ".js": "text/javascript", ".svg": "image/svg+xml" };

function serve(request, response) {
  const name = new URL(request.url, "http://127.0.0.1").pathname.replace(/\/$/, "/index.html");
  fs.readFile(path.join(process.env.SITE, name), (error, body) => {
    response.writeHead(error ? 404 : 200, { "content-type": types[path.extname(name)] ?? "text/plain" });
    response.end(body);
  });
}

// Chromium's protocol is JSON, with a zero byte after each message.
function connect(browser) {
  const waiting = [];
  let rest = "";
  browser.stdio[4].setEncoding("utf8").on("data", text => {
    const messages = (rest + text).split("\0");
    rest = messages.pop();
    for (const reply of messages.map(message => JSON.parse(message))) waiting[reply.id]?.(reply);
  });

  return (method, params, sessionId) => new Promise((resolve, reject) => {
    const hear = reply => reply.error ? reject(new Error(reply.error.message)) : resolve(reply.result);
    const id = waiting.push(hear) - 1;
    browser.stdio[3].write(JSON.stringify({ id, method, params, sessionId }) + "\0");
  });
}

async function openTab(send, origin) {
  const { targetId } = await send("Target.createTarget", { url: "about:blank" });
  const { sessionId } = await send("Target.attachToTarget", { targetId, flatten: true });
  const tab = {
    send: (method, params) => send(method, params, sessionId),

    // Calls a function in the page.
    async run(code, ...values) {
      const expression = `(${code})(...${JSON.stringify(values)})`;
      const reply = await tab.send("Runtime.evaluate", { expression, returnByValue: true, awaitPromise: true });
      if (reply.exceptionDetails) throw new Error(reply.exceptionDetails.exception.description);
      return reply.result.value;
    },

    async waitFor(selector) {
      for (let tries = 0; tries < 600; tries++) {
        if (await tab.run(it => document.querySelector(it) !== null, selector)) return;
        await new Promise(resolve => setTimeout(resolve, 100));
      }

      throw new Error(`nothing matches ${selector}`);
    },

    async visit(address) {
      await tab.run(() => document.body.replaceChildren());
      await tab.send("Page.navigate", { url: origin + address });
      await tab.waitFor("main");
    },
  };

  return tab;
}

export async function withTab(steps) {
  const server = http.createServer(serve).listen(0, "127.0.0.1");
  await once(server, "listening");
  const profile = fs.mkdtempSync(path.join(os.tmpdir(), "jars-"));
  const flags = ["--headless", "--remote-debugging-pipe", `--user-data-dir=${profile}`];

  // Chromium won't start as root with its sandbox on.
  if (process.getuid?.() === 0) flags.push("--no-sandbox");
  const browser = spawn(process.env.CHROME_PATH ?? "chromium", flags, {
    stdio: ["ignore", "ignore", "ignore", "pipe", "pipe"],
  });

  const send = connect(browser);
  try {
    await steps(await openTab(send, `http://127.0.0.1:${server.address().port}`));
  } finally {
    send("Browser.close");
    await once(browser, "exit");
    server.close();
    fs.rmSync(profile, { recursive: true, maxRetries: 10 });
  }
}
