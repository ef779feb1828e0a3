// The frameworks whose calls are always noise. Each is known by its package.

// Express 5 keeps its routing in a package of its own.
const node_packages = ["express", "router"]
const python_packages = ["flask", "werkzeug", "django"]

const prefixes = [
  "org.springframework.web.", "org.springframework.security.", "org.springframework.transaction.",
  "org.apache.catalina.", "org.apache.coyote.", "org.apache.tomcat.", "org.apache.jasper.",
  "org.apache.el.", "org.apache.juli.", "org.apache.naming.", "jakarta.servlet.", "javax.servlet.",
  "oracle.jdbc.", "oracle.net.", "oracle.sql.", "com.zaxxer.hikari.proxy.",
  "com.zaxxer.hikari.pool.HikariProxy", "com.zaxxer.hikari.pool.ProxyConnection",
  "com.zaxxer.hikari.pool.ProxyStatement", "com.zaxxer.hikari.pool.ProxyPreparedStatement",
  "com.zaxxer.hikari.pool.ProxyCallableStatement", "com.zaxxer.hikari.pool.ProxyResultSet",
  "com.zaxxer.hikari.pool.ProxyDatabaseMetaData", "Microsoft.AspNetCore.",
  "Microsoft.Extensions.Internal.ObjectMethodExecutor",
]

// A Python or Node call has its framework's package in front, as in flask/app.wsgi_app. No file's
// name has a slash, so a program's own call can't look like that.
pub fn is_framework(call: Str) -> Bool {
  prefixes.any(prefix => call.starts_with(prefix))
    or (call.cut('/') is (package, some(_))
      and (python_packages.has(package) or node_packages.has(package)))
}

// A package is in a folder that pip installs to, or starts the path if the program was bundled.
// Any other folder with its name is the program's own.
pub fn python_framework(path: Str) -> Text? {
  var parent: Str? = none
  for folder in folders_of(path) {
    is_installed = parent is not some(name)
      or name is "site-packages" | "dist-packages"
      or name.ends_with(".egg")
    if is_installed and python_packages.has(folder) { return folder }
    parent = folder
  }

  none
}

// A package may have others inside it, so it's the last node_modules that counts.
pub fn node_framework(path: Str) -> Text? {
  folders = folders_of(path)
  package = try folders.get((try folders.find_last_where(folder => folder == "node_modules")) + 1)
  if node_packages.has(package) { package } else { none }
}

fn folders_of(path: Str) -> List<Text> {
  path.replace(`\`, "/").split('/').list().map(folder => "{folder}")
}
