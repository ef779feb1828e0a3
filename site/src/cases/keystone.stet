// Made-up write-ups for Keystone, which migrates databases in Java.
import ../rules/write_up { Draft }

const tool = "Keystone"

const command = """
    at com.marlow.keystone.cli.Migrate.call(Migrate.java:64)
    at picocli.CommandLine.execute(CommandLine.java:2170)
    at com.marlow.keystone.cli.Main.main(Main.java:19)
  """

pub const drafts: List<Draft> = [
  Draft {
    title: "The vault's certificate isn't trusted",
    tool,
    versions: ["2.8", "2.9", "2.10"],
    why: "A JDK that you installed yourself doesn't have the bank's root certificate, so Keystone can't fetch the database's password.",
    fix: "Add the certificate to that JDK. Don't turn off verification.",
    snippet: "keystone doctor --install-root-certificate",
    trace: """
      com.marlow.keystone.SecretException: No answer from the vault at 10.42.7.113:8200
        at com.marlow.keystone.vault.VaultClient.read(VaultClient.java:88)
      {command}
      Caused by: javax.net.ssl.SSLHandshakeException: PKIX path building failed
        at java.base/sun.security.validator.PKIXValidator.doBuild(PKIXValidator.java:439)
        at java.base/sun.security.ssl.SSLSocketImpl.startHandshake(SSLSocketImpl.java:455)
        at com.marlow.keystone.vault.VaultClient.read(VaultClient.java:81)
        ... 3 more
      """,
  },
  Draft {
    title: "A canceled build left the schema locked",
    tool,
    versions: ["2.8", "2.9"],
    why: "The lock is a row in a table, and a build that's canceled never deletes it. From 2.10, locks expire.",
    fix: "Check that no other migration is running, and then release the lock.",
    snippet: "keystone lock show\nkeystone lock release",
    trace: """
      com.marlow.keystone.LockException: Locked by 3f2b8c1e-9d4a-4e7b-8a10-5c6d7e8f9a0b since 2026-05-12 09:14:55
        at com.marlow.keystone.lock.LockTable.waitForLock(LockTable.java:120)
        at com.marlow.keystone.lock.SchemaLock.acquire(SchemaLock.java:33)
        at com.marlow.keystone.run.Migrator.apply(Migrator.java:51)
      {command}
      """,
  },
  Draft {
    title: "Checksums differ after a checkout on Windows",
    tool,
    versions: ["2.8"],
    why: "Git changed the scripts' line endings, and 2.8 includes those in a checksum.",
    fix: "Add this line to .gitattributes, and check the scripts out again. Don't repair the checksums, or they'll differ for everyone else.",
    snippet: "*.sql text eol=lf",
    trace: """
      com.marlow.keystone.ValidationException: V41__fees.sql has checksum 9c1f0ab27d3e, not 4be07a91c2f5
        at com.marlow.keystone.history.Checksums.compare(Checksums.java:58)
        at com.marlow.keystone.history.History.validate(History.java:140)
        at com.marlow.keystone.run.Migrator.apply(Migrator.java:56)
      {command}
      """,
  },
  Draft {
    title: "Two branches took the same migration number",
    tool,
    versions: ["2.8", "2.9", "2.10"],
    why: "Both branches added the next number, and the files' names differ, so Git merged them without a conflict.",
    fix: "Renumber the script that hasn't been applied anywhere yet.",
    snippet: "keystone renumber --unapplied",
    trace: """
      com.marlow.keystone.ValidationException: More than one script is numbered 57
        at com.marlow.keystone.scan.ScriptIndex.add(ScriptIndex.java:36)
        at com.marlow.keystone.scan.Scanner.walk(Scanner.java:72)
        at com.marlow.keystone.scan.Scanner.walk(Scanner.java:68)
        at com.marlow.keystone.history.History.validate(History.java:128)
        at com.marlow.keystone.run.Migrator.apply(Migrator.java:56)
      {command}
      """,
  },
  Draft {
    title: "A backfill's audit hook waits for the only connection",
    tool,
    versions: ["2.10"],
    why: "Keystone migrates over a single connection. A backfill that posts through Ledgerline's audit hook asks for a second, which never comes.",
    fix: "Allow that migration two connections.",
    snippet: "keystone migrate --connections 2",
    trace: """
      java.sql.SQLTransientConnectionException: keystone-pool timed out after 10002ms
        at com.zaxxer.hikari.pool.HikariPool.getConnection(HikariPool.java:162)
        at com.marlow.ledgerline.audit.AuditHook.openSession(AuditHook.java:51)
        at com.marlow.keystone.data.Backfill.copyRows(Backfill.java:97)
        at com.marlow.keystone.data.JavaMigration.execute(JavaMigration.java:30)
        at com.marlow.keystone.run.Migrator.apply(Migrator.java:73)
      {command}
      """,
  },
]
