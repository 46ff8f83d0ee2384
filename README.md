# Apartment Vacancy Chains

A full-screen terminal program for a housing association's vacancies.

    stet build
    tmp/main example
