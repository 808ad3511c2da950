# Sample rules. Each line is `name: conclusion IF premise premise`, and `?home` is a variable.
heating: discount(?home,heating) IF lives_in(?home,?district) cold(?district) low_income(?home)
hardship: discount(?home,heating) IF hardship(?home)
transit: discount(?home,transit) IF low_income(?home)
