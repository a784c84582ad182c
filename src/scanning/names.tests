test "names of secrets, in any style" {
  expect is_secret_name(
    each(
      "password",
      "DB_PASSWORD2",
      "PGPASSWORD",
      "DBPass",
      "smtp.pwd",
      "--api-key",
      "apiKey",
      "AWS_SECRET_ACCESS_KEY",
      "TOKEN_PROD",
      "user_password",
    ).bytes
  )
}

test "names that only resemble or describe a secret" {
  expect not is_secret_name(
    each(
      "",
      "key",
      "primary_key",
      "bypass",
      "passenger",
      "PASSWORD_FILE",
      "tokenUrl",
      "password.min.length",
      "secretKeyRef",
    ).bytes
  )
}
