// Made-up write-ups for Tellerkit, which builds the branches' web apps in Node.
import ../rules/write_up { Draft }

const tool = "Tellerkit"

pub const command = """
    at async Pipeline.run (/app/node_modules/tellerkit/pipeline.js:58:7)
    at async main (/app/node_modules/tellerkit/cli.js:31:3)
    at process.processTicksAndRejections (node:internal/process/task_queues:95:5)
  """

pub const drafts: List<Draft> = [
  Draft {
    title: "A theme uses a design token that was renamed",
    tool,
    versions: ["12.0", "12.1"],
    why: "Version 12 renamed the brand colors, and doesn't say which old name it couldn't find.",
    fix: "Run the codemod, which renames them in your themes.",
    snippet: "npx tellerkit codemod tokens-v12",
    trace: """
      TypeError: Cannot read properties of undefined (reading 'value')
        at resolveAlias (/app/node_modules/tellerkit/tokens.js:74:22)
        at flatten (/app/node_modules/tellerkit/tokens.js:41:14)
        at flatten (/app/node_modules/tellerkit/tokens.js:38:9)
        at Theme.compile (/app/node_modules/tellerkit/theme.js:112:20)
      {command}
      """,
  },
  Draft {
    title: "The package mirror's token has expired",
    tool,
    versions: ["11.6", "12.0", "12.1"],
    why: "Tokens for the internal mirror last ninety days.",
    fix: "Sign in again. On a build agent, ask the tools group to rotate its token.",
    snippet: "npx tellerkit login",
    trace: """
      HttpError: 401 Unauthorized (request 7be41c09a2d54f10)
        at checkStatus (/app/node_modules/tellerkit/http.js:19:11)
        at async Mirror.fetchManifest (/app/node_modules/tellerkit/mirror.js:66:5)
        at async Widgets.install (/app/node_modules/tellerkit/widgets.js:27:18)
      {command}
      """,
  },
  Draft {
    title: "A widget is in quarantine on the mirror",
    tool,
    versions: ["12.1"],
    why: "The mirror holds back each new release for three days while it's scanned, and 12.1 asks for the newest.",
    fix: "Ask only for releases that have been cleared.",
    snippet: "npx tellerkit install --cleared-only",
    trace: """
      HttpError: 403 Forbidden (request c20d77e1b9a34c8e)
        at checkStatus (/app/node_modules/tellerkit/http.js:19:11)
        at async Mirror.fetchTarball (/app/node_modules/tellerkit/mirror.js:93:5)
        at async Widgets.install (/app/node_modules/tellerkit/widgets.js:34:7)
      {command}
      """,
  },
  Draft {
    title: "Asset hashing fails on a hardened Node",
    tool,
    versions: ["11.6"],
    why: "Version 11 names its bundles by MD4, which the bank's Node image doesn't allow.",
    fix: "Choose SHA-256. Don't turn on OpenSSL's legacy provider.",
    snippet: "npx tellerkit config set hash sha256",
    trace: """
      Error: error:0308010C:digital envelope routines::unsupported
        at new Hash (node:internal/crypto/hash:69:19)
        at Object.createHash (node:crypto:133:10)
        at fingerprint (/app/node_modules/tellerkit/assets.js:12:17)
        at Bundle.emit (/app/node_modules/tellerkit/bundle.js:140:24)
      {command}
      """,
  },
  Draft {
    title: "A translation file starts with a byte order mark",
    tool,
    versions: ["11.6", "12.0"],
    why: "The translators' export begins with an invisible character that JSON doesn't allow.",
    fix: "Tidy the catalogs after each export, or upgrade to 12.1.",
    snippet: "npx tellerkit locales tidy",
    trace: """
      SyntaxError: Unexpected token in JSON at position 0
        at JSON.parse (<anonymous>)
        at readCatalog (/app/node_modules/tellerkit/locales.js:22:15)
        at Array.map (<anonymous>)
        at Locales.load (/app/node_modules/tellerkit/locales.js:48:31)
      {command}
      """,
  },
]
